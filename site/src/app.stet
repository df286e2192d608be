import site
import ./views/home

// The built page then works from any folder.
const config = site.Config { base: "./" }

view Page() { <home.Home/> }
