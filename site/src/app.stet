import widgets/tooltips
import ./views/report { Report }
import ./views/shelf { Shelf }
import ./views/stage { Stage }
import ./views/strip { Strip }
import ./views/tray { Tray }

view Page() {
  <div class="page light">
    <header class="masthead">
      <h1>"Close the Mountain Railway"</h1>
      <Shelf/>
    </header>
    <main>
      <Tray/>
      <Stage/>
      <Strip/>
      <Report/>
    </main>
    <tooltips.Tooltips/>
  </div>
}
