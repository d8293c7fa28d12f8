import ./views/billiards { Billiards }
import ./views/crocodile { Crocodile }
import ./views/slip { Slip }

view Page() {
  <main class="page dark">
    <header><h1>"Tell the Crocodile " <em>"First"</em></h1></header>
    <div class="scene"><Crocodile/><Billiards/></div>
    <Slip/>
  </main>
}
