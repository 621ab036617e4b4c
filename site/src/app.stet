import ./rules/site { order_count }
import ./session
import ./views/card { PlantCard }
import ./views/coach { Coach }
import ./views/sheet { Sheet }

view Page() {
  <div class="page">
    <header>
      <h1>"Planting by the Waterline"</h1>
    </header>
    <main>
      <Sheet/>
      <div class="bench">
        for slot in 0..order_count { <PlantCard site={session.current.site} slot={slot}/> }
        <Coach/>
      </div>
    </main>
    <footer>
      "Every plant here is a practice species, invented for this drill, and the sites are invented "
      "too. For a real planting, use local tolerances and more than one season’s record."
    </footer>
  </div>
}
