import icons { Icon }
import locale
import widgets/dialog
import ../book
import ../folio { Folio, Length }
import ../navigation
import ../shelf
import ./initials { Tile }
import ./seal { Seal }

pub view Contents(on.close) {
  var today = locale.local_date(Clock.now())
  live finished = folio.book_size - shelf.so_far.unfinished_pages().size
  live half_done = shelf.so_far.pages_under_way().filter(page => match page {
    :bound(_) => false
    :daily(date) => date != @today
    :loose(_, _) => true
  })

  <dialog.Dialog class="scroll contents light" aria-label="Contents" on.close={on.close()}>
    <Heading title="Contents" on.close={on.close()}/>
    <h3>"The book " <small>"{@finished} of {folio.book_size} finished"</small></h3>
    <ol class="pages">
      for index, page in folio.bound_pages() key index {
        <li>
          <PageLink
            page={page}
            title="{index + 1}. {book.entries[index].title}"
            on.follow={on.close()}
          />
        </li>
      }
    </ol>
    <h3>"Beyond the book"</h3>
    <div class="pages">
      if @today is some(today) {
        <PageLink page={:daily(today)} title="The Page of the Day" on.follow={on.close()}/>
      }
      <div class="loose" role="group" aria-label="A new loose leaf">
        <span>"A new loose leaf"</span>
        for length in Length.all {
          <button
            class="small"
            on.click={
              navigation.draw_loose_leaf(length)
              on.close()
            }
          >
            {length.label}
          </button>
        }
      </div>
    </div>
    if not @half_done.is_empty() {
      <h3>"Set aside"</h3>
      <div class="pages">
        for index, page in @half_done key index {
          <PageLink page={page} title={page.caption()} on.follow={on.close()}/>
        }
      </div>
    }
  </dialog.Dialog>
}

// A page that has been won shows the initials that won it, and any seal.
view PageLink(page: Folio, title: Str, on.follow) {
  live initials = shelf.so_far.initials_of(page)

  <a
    href="?page={page.id()}"
    aria-current={if page == navigation.open_folio { "page" }}
    on.click={on.follow()}
  >
    <span class="title">{title}</span>
    if shelf.so_far.has_seal(page) { <Seal/> }
    if not @initials.is_empty() {
      <span
        class="won"
        role="img"
        aria-label="finished with {@initials.map(it => it.capital()).join(", ")}"
      >
        for index, letter in @initials key index {
          <Tile letter={letter}/>
        }
      </span>
    } else if shelf.so_far.has_won(page) {
      <small>"finished"</small>
    } else if shelf.so_far.is_begun(page) {
      <small>"begun"</small>
    }
  </a>
}

pub view Heading(title: Str, on.close) {
  <header>
    <h2>{title}</h2>
    <button class="ghost icon" aria-label="Close" on.click={on.close()}>
      <Icon name={icons.x}/>
    </button>
  </header>
}
