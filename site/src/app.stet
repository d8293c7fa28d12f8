import ./views/billiards { Billiards }
import ./views/crocodile { Crocodile }
import ./views/slip { Slip }
import ./views/speech { Speech }

view Page() {
  <main class="page dark">
    <header><h1>"Tell the Crocodile " <em>"First"</em></h1></header>
    <div class="scene"><Crocodile/><Billiards/></div>
    <div class="dealings"><Speech/><Slip/></div>
  </main>
}
