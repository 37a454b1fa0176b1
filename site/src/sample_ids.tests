// The ids of the sample's blocks and courses, by which a test finds them on the page.
import ./sample { sample_menu }
import ./wording { block_title }

fn block_called(title: Str) -> Int {
  sample_menu().blocks().first_where(it => block_title(it) == title)?.id
    else panic("the sample has no such block")
}

fn course_called(name: Str) -> Int {
  sample_menu().courses.first_where(it => it.name == name)?.id
    else panic("the sample has no such course")
}

pub const sourdough_note = block_called("All come with our own sourdough")
pub const roasted_tomato = block_called("Roasted Tomato")
pub const clam_chowder = block_called("Clam Chowder")
pub const french_onion = block_called("French Onion")
pub const red_lentil = block_called("Red Lentil")
pub const beet_and_walnut = block_called("Beet & Walnut")
pub const grilled_cheese = block_called("Grilled Cheese")
pub const tarragon_chicken = block_called("Tarragon Chicken")
pub const smoked_trout = block_called("Smoked Trout")
pub const mushroom_risotto = block_called("Mushroom Risotto")
pub const todays_catch = block_called("Today’s Catch")
pub const mill_street_lunch = block_called("The Mill Street Lunch")
pub const three_course_supper = block_called("Three-Course Supper")
pub const chocolate_pot = block_called("Chocolate Pot")
pub const filter_coffee = block_called("Filter Coffee")
pub const latte = block_called("Latte")
pub const cortado = block_called("Cortado")
pub const rhubarb_lemonade = block_called("Rhubarb Lemonade")
pub const house_red = block_called("House Red")

pub const soups_course = course_called("Soups")
pub const salads_course = course_called("Salads")
pub const sandwiches_course = course_called("Sandwiches")
pub const unnamed_course = course_called("")

// The first block, course or mark that a test adds to the sample.
pub const first_added = sample_menu().next_id
