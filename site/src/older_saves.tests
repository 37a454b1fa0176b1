// Menus as older versions of the page saved them.

// The sample, saved before marks had kinds, with The Mill Street Lunch marked VG and N.
pub const without_kinds: [u8] = embed "golden/without_kinds.json"

// The sample, saved before menus had `places`, after Roasted Tomato and then Clam Chowder went.
pub const without_places: [u8] = embed "golden/without_places.json"
