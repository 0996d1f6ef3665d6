// Every wall in the museum. A solved one hangs here as the player arranged it.
import icons { Icon }
import widgets/dialog
import ../rules/museum { Room, exhibits }
import ../rules/surprise { Scale }
import ../rules/wall_id { WallId }
import ../state/game
import ../state/saving
import ../state/travel
import ./dialog_header { DialogHeader }
import ./miniature { Miniature }
import ./titles

pub view Catalog(on.close) {
  var today = travel.today()
  live unfinished = saving.unfinished_walls(@today)

  <dialog.Dialog class="catalog light" aria-label="All walls" on.close={on.close()}>
    <DialogHeader on.close={on.close()}>"All walls"</DialogHeader>
    if travel.solved_count == exhibits.size {
      <p class="finished">"Every wall is hung, and the museum is open. Thank you, curator."</p>
    }
    for room in Room.all {
      <section data-room={room.name}>
        <h3>{room.title} <small>{room.summary}</small></h3>
        <div class="walls">
          for index, exhibit in exhibits if exhibit.room == room key index {
            <Entry id={:numbered(index + 1)} name={exhibit.title} on.choose={on.close()}/>
          }
        </div>
      </section>
    }
    <section data-room="annex">
      <h3>"The Annex" <small>"New walls, for as long as you like"</small></h3>
      <div class="walls">
        <Entry id={@today} name={titles.title(@today)} on.choose={on.close()}/>
        for scale in Scale.all {
          <button
            class="plain entry surprise"
            on.click={
              travel.to_surprise(scale)
              on.close()
            }
          >
            <span class="dice"><Icon name={icons.dices}/></span>
            "A {scale.name} surprise"
          </button>
        }
      </div>
    </section>
    if not @unfinished.is_empty() {
      <section class="unfinished" data-room="annex">
        <h3>"Unfinished"</h3>
        <div class="walls">
          for id in @unfinished key id.key() {
            <Entry id={id} name={titles.own_name(id)} on.choose={on.close()}/>
          }
        </div>
      </section>
    }
  </dialog.Dialog>
}

view Entry(id: WallId, name: Str, on.choose) {
  live solution = saving.solution(id)
  live frame = id.wall().puzzle.frame

  <a
    class="entry"
    href={travel.address(id)}
    aria-label="{name}{if @solution is none { "" } else { ", solved" }}"
    aria-current={if id == game.id { "page" }}
    on.click={on.choose()}
  >
    <Miniature aria-hidden="true" shape={@frame} block={@solution}/>
    {name}
  </a>
}
