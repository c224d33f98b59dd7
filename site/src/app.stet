import icons { Icon }
import site
import widgets/dialog
import widgets/shortcuts
import widgets/tabs
import widgets/toasts
import widgets/tooltips
import ./commands
import ./consent { ask, ask_about_moves }
import ./desk
import ./edits
import ./garments_screen { GarmentsScreen }
import ./lists_screen { ListsScreen }
import ./loops_screen { LoopsScreen }
import ./screens { Screen }
import ./slips_screen { SlipsScreen }
import ./to_tell_screen { ToTellScreen }
import ./waiting_for_screen { WaitingForScreen }

// Whichever button leads to it, a change may name loops to dissolve only after a yes.
claim before desk.change(consent: consent) {
  consent.circles.is_empty() or dialog.confirm returned true
}

// Dissolving loops and changing their addresses each need a yes to their own question.
claim before desk.change(consent: consent) {
  (consent.circles.is_empty() or ask returned some(_))
    and (consent.moves.is_empty() or ask_about_moves returned some(_))
}

// The swap is saved only by such a change, or by Undo and Redo. The rest save just the edits.
claim never uses Storage.set except [desk.change, desk.restore, edits.save]

const config = site.Config { base: "./" }

type Command = undo | redo

const keys = [
  shortcuts.Command { id: Command.undo, label: "Undo", keys: "mod+z" },
  shortcuts.Command { id: Command.redo, label: "Redo", keys: "mod+shift+z" },
]

view Page() {
  var listener = shortcuts.Listener()

  fn press(key: KeyEvent) {
    match @listener.press(key, keys) {
      some(:undo) => commands.undo()
      some(:redo) => commands.redo()
      none => {}
    }
  }

  <div class="page" on.keydown={press(event)}>
    <Masthead/>
    if desk.is_unreadable {
      <p class="alert danger">
        "The swap that was saved in this browser couldn't be read, so this is the example."
      </p>
    }
    if desk.is_example { <Welcome/> }
    <tabs.Tabs
      id="screens"
      class="screen-only"
      aria-label="Steps"
      items={Screen.all}
      selected={screens.current}
      on.select={screens.show(value)}
    >
      view label(screen) { <TabLabel screen={screen}/> }
    </tabs.Tabs>
    <main>
      <tabs.Panel id="screens" class="stack">
        if edits.is_changed and screens.current != :lists {
          <p class="alert warning screen-only">
            "Your edits to the lists aren't in use yet. Choose “Find loops” under Lists."
          </p>
        }
        // Lists that were saved when the page was less strict may be in use with such a line.
        if not edits.is_changed and screens.current != :lists and edits.reading.error_count() > 0 {
          <p class="alert danger screen-only">
            "A line of the lists may have been misread. Mend it under Lists before you print."
          </p>
        }
        match screens.current {
          :lists => <ListsScreen/>
          :loops => <LoopsScreen/>
          :waiting_for => <WaitingForScreen/>
          :to_tell => <ToTellScreen/>
          :garments => <GarmentsScreen/>
          :slips => <SlipsScreen/>
        }
      </tabs.Panel>
    </main>
    <dialog.ConfirmDialog/>
    <toasts.ToastList class.under-cards={screens.current == :loops}/>
    <tooltips.Tooltips/>
  </div>
}

view TabLabel(screen: Screen) {
  {screen.label}
  if screen == :waiting_for { <Count count={desk.waiting_for.size}/> }
  if screen == :to_tell { <Count count={desk.swap.to_tell.size}/> }
}

view Count(count: Int) {
  " "
  <span class="badge" class.primary={count > 0}>"{count}"</span>
}

view Masthead() {
  <header class="toolbar screen-only">
    <h1><img src="icon.svg" alt=""/>"Clothing Swap Circles"</h1>
    <div class="row">
      <button
        class="ghost icon"
        aria-label="Undo"
        data-tip="Undo"
        disabled={not desk.can_undo}
        on.click={commands.undo()}
      >
        <Icon name={icons.undo_2}/>
      </button>
      <button
        class="ghost icon"
        aria-label="Redo"
        data-tip="Redo"
        disabled={not desk.can_redo}
        on.click={commands.redo()}
      >
        <Icon name={icons.redo_2}/>
      </button>
      if not desk.is_example {
        <button on.click={commands.start_new_swap()}>"New swap"</button>
      }
    </div>
  </header>
}

view Welcome() {
  <aside class="welcome toolbar screen-only">
    <p>
      <strong>"Ada's coat goes to Ben, Ben's boots to Carmen, and Carmen's dress to Ada."</strong>
      "This is a made-up swap to try. Lock a loop, snip out a garment and search again, then print the slips."
    </p>
    <button on.click={commands.start_new_swap()}>"Paste your own lists"</button>
  </aside>
}
