// Asking a circle, recording its yeses, locking it and calling it off.
part of swap

// Marks those of these circles that are only proposed.
pub fn Swap.mark_asked(edit self, numbers: [Int]) {
  claim identical(self, Swap { ..old self, circles: @circles })
  claim every number, _ in @circles { (old @circles).has(number) }
  claim every number, circle in old @circles {
    @circles.get(number)
      == if numbers.has(number) and circle.stage() == :proposed {
        Circle { ..circle, was_asked: true }
      } else {
        circle
      }
  }

  for number in numbers {
    if edit @circles.get(number) is some(circle) and not circle.is_locked {
      circle.was_asked = true
    }
  }
}

// Records the yes of the owner of `code`, and locks the circle if that was the last. A yes that's
// there already changes nothing, so it can't lock a circle that has been unlocked.
pub fn Swap.record_yes(edit self, number: Int, code: Str) {
  claim changes_one_circle(old self, self, number)
  claim if (old @circles).get(number) is some(was) {
    if was.is_locked or was.yeses.has(code) or not was.codes.has(code) {
      @circles.get(number) == was
    } else {
      @circles.get(number) is some(now)
        and now.was_asked
        and (every other: Text {
          now.yeses.has(other) == (other == code or was.yeses.has(other))
        })
        and now.is_locked == every other in was.codes { now.yeses.has(other) }
    }
  }

  if edit @circles.get(number) is some(circle) {
    if circle.is_locked or not circle.unanswered().has(code) { return }
    circle.was_asked = true
    circle.yeses.add(code)
    circle.is_locked = circle.unanswered().is_empty()
  }
}

pub fn Swap.take_back_yes(edit self, number: Int, code: Str) {
  claim changes_one_circle(old self, self, number)
  claim if (old @circles).get(number) is some(was) {
    @circles.get(number) is some(now)
      and (now.is_locked, now.was_asked) == (was.is_locked, was.was_asked)
      and every other: Text {
        now.yeses.has(other) == (was.yeses.has(other) and (other != code or was.is_locked))
      }
  }

  if edit @circles.get(number) is some(circle) and not circle.is_locked {
    circle.yeses.swap_remove(code)
  }
}

pub fn Swap.set_locked(edit self, number: Int, is_locked: Bool) {
  claim changes_one_circle(old self, self, number)
  claim if (old @circles).get(number) is some(was) {
    @circles.get(number) == Circle { ..was, is_locked }
  }

  if edit @circles.get(number) is some(circle) { circle.is_locked = is_locked }
}

spec fn changes_one_circle(before: Swap, after: Swap, number: Int) -> Bool {
  identical(after, Swap { ..before, circles: after.circles })
    and (every other, _ in after.circles { before.circles.has(other) })
    and every other, circle in before.circles {
      other == number or after.circles.get(other) == circle
    }
}

// Dissolves a circle if it's asked, and leaves its members' wishes as they are.
pub fn Swap.call_off(edit self, number: Int) {
  claim identical(self, Swap { ..old self, circles: @circles, to_tell: @to_tell })
  claim gives_reason(old self, self, :called_off)
  claim every other, _ in @circles { (old @circles).has(other) }
  claim every other, circle in old @circles {
    @circles.get(other)
      == if other == number and circle.stage() == :asked { none } else { some(circle) }
  }

  @dissolve(:called_off, (other, circle) => other == number and circle.stage() == :asked)
}
