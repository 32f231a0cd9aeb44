import ./views/controls { Controls }
import ./views/dog { Varnishes }
import ./views/stage { Stage }

view Page() {
  <main>
    <Varnishes/>
    <section class="stage">
      <hgroup>
        <h1>"The Collapsing Collie"</h1>
        <p>"Press and hold the base. Drag the dog to turn it."</p>
      </hgroup>
      <Stage/>
    </section>
    <aside><Controls/></aside>
  </main>
}
