// A short guide to what's on the screen.
import widgets/dialog { Dialog }
import ./roll/notices { Notices }

// `children` is the list of keys.
pub view Help(children: view(), on.close) {
  <Dialog class="help" aria-label="How it works" on.close={on.close()}>
    <h2 tabindex="-1" autofocus>"Early with the crowd, or late and alone"</h2>
    <p>
      "This water has too little oxygen, so the fish gulp air, and a crowd confuses the heron. "
      "Brassy fish have small lungs, and coppery ones have large. Those with a similar rhythm find "
      "each other and stay together. The spot on a fish's side is its lung."
    </p>
    <ul class="legend">
      <li class="full">"It has plenty of air, and stays down."</li>
      <li class="due">"It's nearly due, and may join a rise that it can see."</li>
      <li class="reserve">"It's at its reserve, and goes up whatever the danger."</li>
    </ul>
    <p>"Chase a company with the heron, and its fish will wait until they can't."</p>
    <p>
      "Touch a fish to follow it, and drag it to lead it. A led fish lets any rise go by, but still "
      "goes up at its reserve."
    </p>
    <p>
      "The roll lists each company of ten or more fish, quickest rhythm first, and then the strays. "
      "A company is due when the first of its fish will be down to its reserve. Its strip has a bar "
      "of gulps for each second of the last minute, with the newest on the right. Gulps made alone "
      "are blue, and a red mark is a catch."
    </p>
    <p>"Choose a row to follow its fish, and choose it again to let go."</p>
    <p>"If the roll hides the heron, drag it by the pin that appears below."</p>
    <p>
      "Without a mouse, press Tab until a ring appears in the swamp. The arrow keys move it, and "
      "Space touches what's under it. Hold Space down to drag, or to lead a fish."
    </p>
    children()
    <button on.click={on.close()}>"Back to the swamp"</button>
    // The swamp goes on behind the help, where a screen reader can't hear it.
    <Notices class="sr-only"/>
  </Dialog>
}
