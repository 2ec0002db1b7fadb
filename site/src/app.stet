import ./board { Board }
import ./creature { Picture }

view Page() {
  <div class="page">
    <header class="masthead"><h1>"From Fish " <em>"to"</em> " Fowl"</h1><Frieze/></header>
    <main class="table"><Board/></main>
  </div>
}

view Frieze() {
  <div class="frieze">
    for percent in 0..=100 by 20 { <Picture percent_bird={percent}/> }
  </div>
}
