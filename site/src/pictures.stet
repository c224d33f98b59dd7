// A small drawing of each kind of garment, in a square that's 48 units wide.
import ./wardrobe { Kind, dye_of, kind_of }

pub view Picture(title: Str) {
  <svg class="picture" viewBox="0 0 48 48" aria-hidden="true"><Shape title={title}/></svg>
}

pub view Shape(title: Str) {
  live kind = kind_of(title)

  <g class="shape {@kind.name}">
    <path d={outline(@kind)} fill={dye_of(title).color}/>
    <path d={seams(@kind)} fill="none"/>
  </g>
}

table outline(kind: Kind) -> Str {
  :coat     => "M19 4H29L37 8L43 31L38 32L34 18L36 45H12L14 18L10 32L5 31L11 8Z"
  :jacket   => "M19 8H29L38 12L44 35L38 36L34 21V40H14V21L10 36L4 35L10 12Z"
  :sweater  => "M19 8Q24 12 29 8L38 12L45 34L39 36L34 22V41H14V22L9 36L3 34L10 12Z"
  :shirt    => "M18 8Q24 14 30 8L37 11L44 20L38 24L34 20V41H14V20L10 24L4 20L11 11Z"
  :dress    => "M17 4H20Q24 11 28 4H31L32 13L29 20L39 42Q24 47 9 42L19 20L16 13Z"
  :skirt    => "M16 10H32V14L42 37Q24 43 6 37L16 14Z"
  :trousers => "M15 5H33L37 44H27L24 19L21 44H11Z"
  :shorts   => "M12 12H36L41 35L27 37L24 25L21 37L7 35Z"
  :boots    => "M12 6H27L26 25Q29 30 37 31Q42 32 42 41H22L19 39V41H10L11 27Z"
  :shoes    => "M5 18Q12 23 18 15L30 24Q44 25 44 31V35H4Z"
  :hat      => "M14 26Q14 11 24 11Q34 11 34 26Q46 28 45 32Q24 42 3 32Q2 28 14 26Z"
  :beanie   => "M10 31Q10 16 22 14A4.5 4.5 0 1 1 26 14Q38 16 38 31H40V40H8V31Z"
  :scarf    => "M10 8Q23 1 36 8Q40 14 35 20L37 39H25L24 23Q15 23 11 20Q6 14 10 8ZM15 9Q23 15 31 9Q23 6 15 9Z"
  :bag      => "M9 18H39L41 42H7Z"
  :other    => "M24 6L35 16V43H13V16Z"
}

table seams(kind: Kind) -> Str {
  :coat     => "M19 4L17 12L24 20L31 12L29 4L24 13ZM24 20V45M14 26H34M14 29H34M16 35H20M28 35H32"
  :jacket   => "M19 8L18 15L24 13L30 15L29 8L24 13ZM24 13V40M17 21H21V25H17ZM27 21H31V25H27ZM14 36H34"
  :sweater  => "M17 9Q24 16 31 9M14 37H34M4 31L10 33M44 31L38 33M15 24L18 21L21 24L24 21L27 24L30 21L33 24"
  :shirt    => "M16 9Q24 18 32 9M6 18L12 22M42 18L36 22M27 21H31V26H27Z"
  :dress    => "M19 20H29M18 23H30M21 27L18 41M27 27L30 41"
  :skirt    => "M16 14H32M19 14L14 39M24 14V40M29 14L34 39"
  :trousers => "M15 9H33M24 9V19M20 9Q19 14 14 14M28 9Q29 14 34 14M12 41H21M27 41H36"
  :shorts   => "M11 16H37M24 16V25M18 16Q17 22 10 22M30 16Q31 22 38 22"
  :boots    => "M10 37H41M12 10H27M22 15H26M22 19H26M22 23H26M11 28Q18 29 18 37"
  :shoes    => "M4 31H44M22 18L19 22M25 20L22 24M28 23L25 26M36 25Q33 27 34 31"
  :hat      => "M14 26Q24 32 34 26M14.5 22Q24 27 33.5 22"
  :beanie   => "M10 31H38M14 31V40M19 31V40M24 31V40M29 31V40M34 31V40M22 14H26"
  :scarf    => "M9 14Q16 19 24 18M24 23V16Q30 16 34 13L35 20M24.5 30H36M25 34H36.4M26 39V45M29.3 39V45M32.6 39V45M36 39V45"
  :bag      => "M17 23V14Q17 6 24 6Q31 6 31 14V23M8 36H40"
  :other    => "M22 15A2 2 0 1 0 26 15A2 2 0 1 0 22 15M18 27H30M18 32H30M18 37H25"
}
