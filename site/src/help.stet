// The dialog that says how to play.
import widgets/dialog
import widgets/shortcuts
import ./commands
import ./game
import ./rules/bill { tea_price }
import ./words { money }

var is_open = false

pub fn open() {
  game.interrupt()
  @is_open = true
}

fn close() { @is_open = false }

pub view Help() {
  if not @is_open { return }
  <dialog.Dialog aria-label="How to be a good patient" on.close={close()}>
    <h2>"How to be a good patient"</h2>
    <p>"Get every tooth mended, and go home with the smallest bill that you can."</p>
    <ul class="advice">
      <li>
        <b>"Hold"</b>
        " the button, the picture or Space, and Dr. Plover gets to work. Your discomfort builds, and a pinch adds a jolt."
      </li>
      <li>
        <b>"Let go"</b>
        " to flinch. Your tail lashes all that's in the wedge, which grows with your discomfort. At 100% it bursts out anyway, far wider."
      </li>
      <li>
        <b>"Every flinch costs {money(tea_price)}"</b>
        " in tea for her nerves, plus whatever it breaks. It never undoes her work."
      </li>
      <li>
        <b>"Hit a tool on the wall"</b>
        " to bat it to her. Without it she uses her beak, which is slow. Hit her tray, and they all scatter."
      </li>
      <li>
        <b>"Hit the lamp"</b>
        " and it spins away, which slows her too. Hit it again to bring it back."
      </li>
      <li>
        <b>"Ask for a tooth"</b>
        " between holds: click or tap it on her chart, or press its number, 1 to 8. She sees to it first, but won't use her beak on it while she has the tool for another. Point at it again to take that back."
      </li>
      <li>
        <b>"The guide"</b>
        " shows what's coming. Its ribbon slides left to now: red stripes do harm, green dots help, and white is clear. The trail in the picture is where the wedge goes next."
      </li>
      <li>
        <b>"Your last chance"</b>
        " to let go harmlessly is framed in gold. Three beats count it in, so let go where a fourth would fall."
      </li>
      <li>
        <b>"Play unaided"</b>
        " by turning the guide off, with G or the eye. If it's never on during a hold, the visit also counts for an unaided best."
      </li>
    </ul>
    <shortcuts.Sheet commands={commands.toolbar_keys} class="wide-only"/>
    <footer><button class="primary" on.click={close()}>"I'll be good"</button></footer>
  </dialog.Dialog>
}
