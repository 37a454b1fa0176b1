// The menu that's being worked on.
import ./sample { sample_menu }

pub var menu = sample_menu()
