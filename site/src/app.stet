// Celadon Firing Book: a potter's record of what came out of each spot in the kiln.
import ./firing_screen
import ./frame { Frame }
import ./history_screen
import ./load_screen
import ./map_screen
import ./repairs_screen

view NotFound() at else in Frame {
  <title>"Not found · Celadon Firing Book"</title>
  <div class="empty"><p>"The book has no such page."</p><a href="/">"Go to the map"</a></div>
}
