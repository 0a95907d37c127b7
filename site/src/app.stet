import icons { Icon }
import ./box_view { Patterns }
import ./desk
import ./section_view { BayPanel }

view Page() {
  <div class="page">
    <header class="masthead">
      <Icon name={icons.ship}/>
      <h1>"Stowage List Reader"</h1>
      <p class="ship">{desk.plan.manifest.ship}</p>
    </header>
    <main>
      <BayPanel/>
    </main>
    <Patterns/>
  </div>
}
