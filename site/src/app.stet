import ./hotel
import ./views/controls
import ./views/counts
import ./views/stage { Stage }

view Page() {
  <main class="dark" on.keydown={controls.press_key(event)}>
    <header>
      <hgroup>
        <h1>"The Revolving Door"</h1>
        <p>"They only want to get back to their guide."</p>
      </hgroup>
      <counts.Sum count={hotel.scene.headcount()} group_size={hotel.scene.people.size}/>
      <counts.Mishaps tally={hotel.scene.tally}/>
    </header>
    <Stage/>
    <controls.Controls/>
  </main>
}
