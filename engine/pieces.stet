// What callers lay on the grid, and what it carries.

// What an item is, such as iron or coal. The numbers mean whatever the game wants.
pub type Kind = u16
