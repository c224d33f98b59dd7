import ./example { example_swap }
import ./pictures { Picture }

view Page() {
  <main class="flow">
    <h1>"Clothing Swap Circles"</h1>
    <ul class="columns">
      for code, garment in example_swap.lists.garments {
        <li class="row"><Picture title={garment.title}/>"{code}: {garment.title}"</li>
      }
    </ul>
  </main>
}
