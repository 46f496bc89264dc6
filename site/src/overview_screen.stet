// The first screen.
import ./layout { Shell }

view OverviewScreen() at "/" in Shell { <h1>"At the laundry"</h1> }
