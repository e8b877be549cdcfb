import ./views/controls
import ./views/stage { Stage }

view Page() {
  <main class="dark" on.keydown={controls.press_key(event)}>
    <header>
      <hgroup>
        <h1>"The Revolving Door"</h1>
        <p>"They only want to get back to their guide."</p>
      </hgroup>
    </header>
    <Stage/>
    <controls.Controls/>
  </main>
}
