// Lunch Ordered and Delivered pairs a chat's lunch orders with a receipt, and splits the bill.
import icons { Icon }
import ./page/paste { Paste }

view Page() {
  <div class="app">
    <header class="bar">
      <h1><Icon name={icons.soup}/>"Lunch Ordered and Delivered"</h1>
    </header>
    <main><Paste/></main>
  </div>
}
