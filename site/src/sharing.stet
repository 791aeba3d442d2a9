// Sending a room to a friend as a link, and playing one that a friend has sent.
import browser
import icons { Icon }
import router
import ./game
import ./notice
import ./playroom
import ./rules/link { Design }
import ./titled_dialog { TitledDialog }

task follow_link {
  text = router.query("room") else return
  if link.read_puzzle(text) is some(puzzle) {
    game.enter(:visit(puzzle))
    await until game.venue is not :visit(..)
  } else {
    notice.show("That link is damaged, so here's the house instead.", kind: :error)
  }

  // From here on, a reload shouldn't lead back to the link. The game may be served from any folder.
  if Href.on_this_site(window.location.pathname) is some(here) { router.replace(here) }
}

pub view ShareButton() {
  var address: Text? = none

  fn share() {
    if playroom.plan.refusal() is some(refusal) {
      notice.show("Your friend couldn't lay a marked thing there. {refusal.reason()}")
      return
    }

    if game.forecast != :delivered {
      notice.show("First find a shove that delivers the slipper, so that your friend can too.")
      return
    }

    notice.take_away()
    text = link.write(Design { layout: playroom.plan, aim: game.aim })
    @address = "{window.origin}{window.location.pathname}?room={text}"
  }

  <button on.click={share()}><Icon name={icons.link}/>"Share"</button>
  if @address is some(address) {
    <LinkDialog address={address} on.close={@address = none}/>
  }
}

view LinkDialog(address: Text, on.close) {
  var status = ""

  action copy_link() {
    skip if running

    is_copied = await Clipboard.write(address)
    @status = if is_copied {
      "Copied."
    } else {
      "This browser wouldn't copy it, so select it above."
    }
  }

  <TitledDialog title="Share this room" on.close={on.close()}>
    <div class="stack">
      if playroom.plan.marked.is_empty() {
        <p>"Your friend plays it as a puzzle, with your shove as the hint."</p>
      } else {
        <p>
          "Your friend starts with the marked things in a basket. Your spots and shove are the hint."
        </p>
      }
      <label>"Link" <input readonly value={address}/></label>
      <div class="row">
        <button class="primary" autofocus on.click={copy_link()}>"Copy"</button>
        <span role="status">{@status}</span>
      </div>
    </div>
  </TitledDialog>
}
