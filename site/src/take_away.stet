// The ways to take a dungeon away from the page.
import browser
import icons { Icon }
import router
import widgets/toasts
import ./ink/svg_file { svg_file }
import ./rules/names { floor_title }
import ./rules/showing { Audience }
import ./rules/work { Work }
import ./state/choice
import ./state/desk
import ./state/maps
import ./state/this_window

pub view TakeAway() {
  is_blank = desk.grown is none

  <div class="take-away">
    <button disabled={is_blank} on.click={await print_for(:master)}>
      <Icon name={icons.printer}/>"Print map and room key"
    </button>
    <button disabled={is_blank} on.click={await print_for(:players)}>
      <Icon name={icons.users}/>"Print players' copy"
    </button>
    <button
      class="ghost small"
      disabled={is_blank}
      data-tip="{floor_title(choice.floor)}, as an SVG picture"
      on.click={save_floor()}
    >
      <Icon name={icons.download}/>"Save floor"
    </button>
    <button class="ghost small" on.click={await copy_link()}>
      <Icon name={icons.link}/>"Copy link"
    </button>
  </div>
}

fn print_for(reader: Audience) {
  this_window.show_to(reader)
  await next_draw()
  Window.print()
}

fn save_floor() {
  drawing = maps.drawings.get(choice.floor) else return
  Files.download(
    File([svg_file(drawing)], "floor-{choice.floor + 1}-{this_window.audience.name}.svg")
  )
}

// The code goes after the #, which isn't sent to the server. With many pins, it's too long for one.
fn copy_link() {
  address = "{window.location.origin}{window.location.pathname}#dungeon={desk.work.code()}"
  if await Clipboard.write(address) {
    toasts.show("Link copied. It shows the secrets, so keep it from your players.", kind: :success)
  } else {
    toasts.show("This browser wouldn't copy the link.", kind: :error)
  }
}

// Older links have the code in the query.
fn code_in_address() -> Text? {
  if router.fragment().strip_prefix("dungeon=") is some(code) {
    Text(code)
  } else {
    router.query("dungeon")
  }
}

// The code is taken out of the address, or a reload would throw away her changes since.
task open_link {
  restart on router.fragment()

  code = code_in_address() else return
  router.replace("?")
  shared = Work.from_code(code) else return toasts.show(
    "That link is damaged, so its dungeon couldn't be opened.",
    kind: :error,
  )
  if desk.work != Work {} and desk.work != shared {
    toasts.show("This is the link's dungeon. Undo brings yours back.")
  }

  desk.open(shared)
}
