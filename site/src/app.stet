import icons { Icon }
import widgets/tooltips
import ./views/damage { DamageStage }

view Page() {
  <div class="page dark">
    <header class="masthead">
      <h1><Icon name={icons.film}/>"Retake"</h1>
      <p>"From a file listing to tonight's rerender jobs"</p>
    </header>
    <main><DamageStage/></main>
    <tooltips.Tooltips/>
  </div>
}
