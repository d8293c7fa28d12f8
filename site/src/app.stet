import ./views/billiards { Billiards }

view Page() {
  <main class="page dark">
    <header><h1>"Tell the Crocodile " <em>"First"</em></h1></header>
    <Billiards/>
  </main>
}
