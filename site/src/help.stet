// The rules, in the player's words.
import widgets/shortcuts
import ./keys
import ./titled_dialog { TitledDialog }

pub view Help(on.close) {
  <TitledDialog class="help" title="How to play" on.close={on.close()}>
    <p>
      "You get one shove. Make the slipper stop on the bedside mat, and leave the cat in peace."
    </p>
    <ul>
      <li>
        <b>"Carpets charge it. "</b>
        "Wool gives " <b class="plus">"plus"</b> " and nylon gives " <b class="minus">"minus"</b>
        ", one unit at a time, up to nine. The trail shows the charge at every point."
      </li>
      <li>
        <b>"Balloons bend it. "</b>
        "Like kinds repel and opposite kinds attract, and more charge makes a tighter curve."
      </li>
      <li>
        <b>"A spark empties it. "</b>
        "The dashed ring shows how far a spark can jump. When it touches metal or the cat, "
        "the nearest one gets the lot."
      </li>
      <li>
        <b>"Some rooms have a basket. "</b>
        "Press a piece in it to lay it out, and then drag it, turn a rug, or put it back. "
        "You needn't use them all. A balloon or a bucket keeps off the slipper, anything solid "
        "and the ring round the mat. In the playroom, the tag button marks up to three things "
        "for a friend's basket."
      </li>
      <li>
        <b>"A pin keeps a piece where it lies. "</b>
        "Select a piece that's out, and press Pin or L. Until you unpin it, it won't move, turn or "
        "go back, a press on it aims, and Hint leaves it alone. To select it again, press its "
        "place in the basket."
      </li>
      <li>
        <b>"There are three stars in a room. "</b>
        "One is for a delivery, one for stopping on the mat's golden moon, and one for bringing "
        "the lost sock, which clings only to a charged slipper. You needn't win them all at once."
      </li>
    </ul>
    <shortcuts.Sheet class="wide-only" commands={keys.commands}/>
  </TitledDialog>
}
