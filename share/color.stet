// Which of the colors in site/style.css a player has, from 0. They keep it for a whole match,
// though their seat changes with each game.
pub type Color = Size
