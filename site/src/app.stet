import ./card { Card }
import ./example { example_swap }

view Page() {
  <main class="flow">
    <h1>"Clothing Swap Circles"</h1>
    <div class="columns">
      for number, circle in example_swap.circles {
        <Card number={number} circle={circle} lists={example_swap.lists}/>
      }
    </div>
  </main>
}
