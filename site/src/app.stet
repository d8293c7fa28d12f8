import ./views/billiards { Billiards }
import ./views/crocodile { Crocodile }
import ./views/shelf { Shelf }
import ./views/slip { Slip }
import ./views/speech { Speech }
import ./views/tally { Tally }

view Page() {
  <main class="page dark">
    <header><h1>"Tell the Crocodile " <em>"First"</em></h1><Tally/></header>
    <div class="scene"><Crocodile/><Billiards/><Shelf/></div>
    <div class="dealings"><Speech/><Slip/></div>
  </main>
}
