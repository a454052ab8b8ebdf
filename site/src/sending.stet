// Links to fields. One that's open stays in the page's address, so that a reload comes back to it.
import browser
import router
import ./fields
import ./news
import ./opening
import ./rules/field { Field }
import ./rules/link

const prefix = "field="

live open_fragment = if fields.open?.id is some(:sent(code)) { prefix + code } else { "" }
live open_code = if fields.open is some(field) { link.code_of(field) } else { none }

pub data Shown { code: Text, address: Text, is_copied: Bool }

var last_shown: Shown? = none

// An address goes once the field has changed, since it's no longer that field's.
pub live shown = if @last_shown?.code == @open_code { @last_shown } else { none }

// The page's own address, without what follows the #.
fn bare_address() -> Text { Window.address().cut('#').0 }

pub fn linked_field() -> Field? {
  fields.find(:sent(try router.fragment().strip_prefix(prefix)))
}

pub action copy_link() {
  restart if running

  code = @open_code else return
  address = "{window.origin}{bare_address()}#{prefix}{code}"
  is_copied = await Clipboard.write(address)
  @last_shown = Shown { code, address, is_copied }
  await next_draw()
  Window.scroll_into_view("link")
}

// The fragment that was last acted on, or put there.
var settled_fragment = ""

task keep_address {
  restart on router.fragment(), @open_fragment

  if router.fragment() != @settled_fragment and router.fragment() != @open_fragment {
    follow_address()
  }

  @settled_fragment = @open_fragment
  if router.fragment() == @open_fragment { return }
  address = if @open_fragment == "" { bare_address() } else { "{bare_address()}#{@open_fragment}" }
  router.replace(Href.on_this_site(address) else panic("the page's address isn't on this site"))
}

fn follow_address() {
  claim never uses Storage.set

  // Back has left the link.
  if router.fragment() == "" { return opening.open_day() }

  if linked_field() is some(field) {
    opening.play_field(field)
  } else {
    news.tell(
      "That link was refused. It's damaged, or its field can't be played and won as it says."
    )
  }
}
