// Celadon Firing Book: a potter's record of what came out of each spot in the kiln.
import widgets/dialog
import ./firing_screen { delete_firing }
import ./frame { Frame }
import ./history_screen
import ./load_screen
import ./map_screen
import ./repairs_screen

// A reload ends Undo, so no screen deletes a firing without a yes.
claim before delete_firing(_) { dialog.confirm returned true }

view NotFound() at else in Frame {
  <title>"Not found · Celadon Firing Book"</title>
  <div class="empty"><p>"The book has no such page."</p><a href="/">"Go to the map"</a></div>
}
