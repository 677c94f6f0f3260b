// The Dollhouse Plumber: stack rooms, watch the drains go in, and follow a lost ring down them.
import ./stage { Stage }

view Page() {
  <main class="workshop light">
    <header class="masthead"><h1>"The Dollhouse Plumber"</h1></header>
    <div class="stage"><Stage/></div>
  </main>
}
