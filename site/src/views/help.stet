import widgets/dialog
import widgets/shortcuts
import ../rules/layout { lay_out }
import ../rules/notation { block_of }
import ../state/commands
import ./dialog_header { DialogHeader }
import ./miniature { Miniature }

pub view Help(on.close) {
  <dialog.Dialog class="help light" aria-label="How to play" on.close={on.close()}>
    <DialogHeader on.close={on.close()}>"How to play"</DialogHeader>
    <p>
      "A picture can grow or shrink, but never changes shape. Dock all of a wall's pictures into "
      "one block that has exactly the frame's proportions. Any arrangement that does it counts."
    </p>
    <div class="examples">
      <Example written="boat | fox" sum="Side by side, 3:2 and 2:2"/>
      <Example written="village / whale" sum="Stacked, 4:3 and 4:2"/>
      <Example written="owl | (whale / dunes)" sum="With a group, 3:4 and 4:4"/>
    </div>
    <ul>
      <li>
        <b>"Dock. "</b>
        "Drag a picture to a dot, or click one and then the other. The gold outline shows what it will rest against. A picture that's too small to pick up gets a tag, which shows it and carries it."
      </li>
      <li>
        <b>"Group. "</b>
        "Dock pictures on the floor, and they move as one. In the frame, a brass clip carries the two parts that it joins. Click a group, and a button offers to take it apart."
      </li>
      <li><b>"Swap. "</b> "Drop a picture on the middle of one that's in the frame."</li>
      <li>
        <b>"Mind the gap. "</b>
        "It shows its own shape. If you can build that from what's left, it will fit. If it's too thin for that, your block is a hair too wide or too narrow, and the stage says which."
      </li>
      <li>
        <b>"Demands. "</b>
        "A picture with a crown has to be the largest, by area. Two with linked rings have to share some edge."
      </li>
      <li>
        <b>"Hints. "</b>
        "Press Hint, or H, to learn whether you're on the way, which means that the rest can be docked into your frame to solve the wall. At a dead end, it tells you whether one swap would mend it, or else how few pictures have to come down."
      </li>
      <li>
        <b>"A step. "</b>
        "Press again for one step, which is marked in blue. Pick up its piece and its dot stands out, or press “Do it”, which is a move that you can undo. A hint lasts until the board changes. Take as many as you like, since none is counted or saved."
      </li>
      <li>
        <b>"Postcards. "</b>
        "When a wall is finished, “Save a postcard” downloads its pictures as you hung them. It's a PNG, to print at six inches by four or to send to a friend."
      </li>
    </ul>
    <details>
      <summary>"With a keyboard"</summary>
      <p>"Tab to a picture or a clip. Enter picks it up, and Enter again docks it."</p>
      <shortcuts.Sheet commands={commands.all}/>
    </details>
  </dialog.Dialog>
}

view Example(written: Str, sum: Str) {
  block = block_of(written)
  shape = lay_out(block).shape()

  <figure>
    <Miniature aria-hidden="true" shape={shape} block={block}/>
    <figcaption>"{sum} make " <b>{shape.text()}</b></figcaption>
  </figure>
}
