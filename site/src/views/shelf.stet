// Where the manual is kept: open beside the desk on a wide screen, and in a drawer on a narrow one.
import icons { Icon }
import widgets/dialog
import ./manual { Manual }
import ../rules/syllabus { Line }

const wide_screen = "(min-width: 72rem)"

pub view Shelf(open_at: Line?) {
  var is_wide = Window.matches_media(wide_screen)
  var is_drawer_open = false

  task follow_width {
    loop {
      await Window.wait_for(["resize"])
      @is_wide = Window.matches_media(wide_screen)
    }
  }

  task turn_to_rule {
    restart on open_at, @is_drawer_open

    if open_at is some(line) and (@is_wide or @is_drawer_open) {
      Window.scroll_into_view("rule-{line.name}")
    }
  }

  if @is_wide {
    <aside aria-label="Manual" tabindex="0"><Manual open_at={open_at}/></aside>
  } else {
    <button class="pull" on.click={@is_drawer_open = true}>
      <Icon name={icons.book_open}/>"Manual"
    </button>
    if @is_drawer_open {
      <dialog.Sheet
        class="drawer"
        side={:right}
        aria-label="Workshop manual"
        on.close={@is_drawer_open = false}
      >
        <Manual open_at={open_at}/>
        <button class="pull" on.click={@is_drawer_open = false}>
          <Icon name={icons.x}/>"Close"
        </button>
      </dialog.Sheet>
    }
  }
}
