// Gives out links to the player's own oases, and opens those that come in.
import browser
import router
import widgets/dialog
import widgets/toasts
import ./commands
import ./game
import ./maker
import ./my_oases
import ./own
import ./rules/challenge { Challenge }
import ./rules/packing { pack, unpack }

const marker = "oasis="

data Offer { name: Text, link: Text, note: Text = "Copying…" }

var offer: Offer? = none

// The page's address, without any link that it came by.
fn home() -> Text { "{window.origin}{router.url.cut('#').0}" }

pub action share(challenge: Challenge) {
  restart if running

  link = "{home()}#{marker}{pack(challenge)}"
  @offer = Offer { name: challenge.design.name, link }
  is_copied = await Clipboard.write(link)
  if edit @offer is some(shown) {
    shown.note = if is_copied {
      "The link is copied. Anyone who opens it can play this oasis."
    } else {
      "This browser wouldn't copy the link, so copy it from here."
    }
  }
}

task open_link {
  restart on router.fragment()

  fragment = router.fragment()
  code = fragment.strip_prefix(marker) else return

  // The link leaves the address, so that a reload doesn't open it again.
  router.replace(safe_href(home()) else "/")
  open_code(code)
}

fn open_code(code: Str) {
  // It saves no game and no level's result, and lists only what the link holds.
  claim never uses Storage.set except [own.receive]
  claim before own.receive(received) { unpack(code) == some(received) }

  challenge = unpack(code) else {
    toasts.show("That link doesn't hold an oasis that can be won.", kind: :error, duration: 15s)
    return
  }

  listing = own.receive(challenge)
  close_dialogs()
  game.open(:own(listing.design()))
}

fn close_dialogs() {
  @offer = none
  commands.close_help()
  maker.close_sources()
  my_oases.close()
}

pub view ShareDialog() {
  shown = @offer else return

  <dialog.Dialog class="panel" aria-label="Share" on.close={@offer = none}>
    <h2>"Share {shown.name}"</h2>
    <textarea
      aria-label="Link"
      readonly
      autofocus
      value={shown.link}
      on.mount={element.select()}
    ></textarea>
    <p role="status">{shown.note}</p>
    <footer><button class="primary" on.click={@offer = none}>"Done"</button></footer>
  </dialog.Dialog>
}
