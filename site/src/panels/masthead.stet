// The page's title, and which puzzle this is.
import icons { Icon }
import ../state/dialogs
import ../state/session

pub view Masthead() {
  <header class="masthead">
    <h1>"The Dog's Railway Timetable"</h1>
    <span class="muted">
      "{session.season.title} No. {session.number} · par {session.season.par} days"
    </span>
    <div class="row end">
      <button class="ghost" on.click={dialogs.open(:help)}>
        <Icon name={icons.book_open}/>"How to play"
      </button>
      <button class="ghost" on.click={dialogs.open(:new_game)}>
        <Icon name={icons.train_front}/>"New timetable"
      </button>
    </div>
  </header>
}
