// The notes under the screen, for anyone who wonders what they've just seen.
import ./projector

pub view ProgramNotes() {
  <div class="notes">
    <section>
      <h2>"The oath"</h2>
      <p>
        "This is English change ringing. The bells start at home, the plain scale 123456. Then they "
        "trade places, but a heavy bell can only move one place at a time. Of their 720 orders, none "
        "may be rung twice, until home itself ends the piece."
      </p>
    </section>
    <section>
      <h2>"The peril"</h2>
      <p>
        "The conductor composes as you listen, four frames at a time, and every take that burns is "
        "one that he really tried. After three in a row, he checks the old frames before each step. "
        "He always keeps a way home, but he loves a narrow escape, and steers into trouble."
      </p>
    </section>
    <section>
      <h2>"Your seat"</h2>
      <p>
        "Click a ringer, or press " <kbd>"1"</kbd> " to " <kbd>"6"</kbd>
        ", to hear that bell above the rest and see its path in red. " <kbd>"P"</kbd>
        " plays and pauses. Ask for an order, and he'll ring it if he can still get home. If you "
        "have to leave, press “That's all!” and he'll take the shortest way there. This is print "
        "No. {projector.print}, and once it's rolling, this page's address will show a friend the "
        "same film."
      </p>
    </section>
  </div>
}
