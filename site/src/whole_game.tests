import test_tabs { BrowserTab, css, open_tab, wait }
import ./rules/block { Block }
import ./rules/edits
import ./rules/museum { exhibits }
import ./support/boxes { picture_box }
import ./support/playing { dot_for, is_solved, move, tally }

with test_tabs

// Hangs the pictures one at a time, each at the dot that puts it where the answer has it.
fn play(tab: BrowserTab, answer: Block) {
  pictures = answer.pictures()
  move(tab, pictures[0].title, "Hang in the frame")
  for count in 1..pictures.size {
    move(tab, pictures[count].title, dot_for([pictures[count]], first_few(answer, count + 1)))
  }
}

fn first_few(block: Block, count: Int) -> Block {
  edits.only(block, block.pictures()[..count]) else panic("the count is at least one")
}

test "every wall can be played to its end" {
  set_time_limit(3m)
  tab = open_tab("/")
  for index, exhibit in exhibits {
    expect tab.texts(css("h2")) == [exhibit.title]
    play(tab, exhibit.wall.answer)
    expect is_solved(tab) and tally(tab) == "{index + 1}/24"
    tab.click("Next wall")
  }
}

// The answer is heron | (whale / (cat | teapot)), in a frame that's 6 wide and 4 high.
test "the browser draws each picture of a finished wall at its own place and shape" {
  tab = open_tab("/?wall=8")
  play(tab, exhibits[7].wall.answer)
  wait(2s)
  frame = tab.bounding_box(css("#stage .backing"))
  unit = frame.width / 6.0
  expected: List<(Text, List<F64>)> = [
    ("heron", [0.0, 0.0, 2.0, 4.0]),
    ("whale", [2.0, 0.0, 4.0, 2.0]),
    ("cat", [2.0, 2.0, 4.0 / 3.0, 2.0]),
    ("teapot", [10.0 / 3.0, 2.0, 8.0 / 3.0, 2.0]),
  ]

  expect (frame.height - 4.0 * unit).abs() < 0.1
  for (name, lengths) in expected {
    box = picture_box(tab, name)
    for index, pixels in [box.x - frame.x, box.y - frame.y, box.width, box.height] {
      expect (pixels - lengths[index] * unit).abs() < 0.1
    }
  }
}

test "clicking at random breaks nothing" {
  set_time_limit(3m)
  open_tab("/?wall=22").run_random_steps(60)
}
