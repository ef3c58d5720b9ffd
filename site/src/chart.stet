// Dr. Plover's notes: the teeth that remain, the tools in reach, and what she has chosen to do.
import icons { Icon }
import ./rules/dentist { Procedure }
import ./rules/teeth { Tooth }
import ./rules/tools { Tool }
import ./words

pub view Chart(
  mouth: [Tooth],
  in_reach: [Tool],
  procedure: Procedure?,
  asked: Int?,
  on.point: Int,
) {
  <section class="paper" aria-label="Dr. Plover's chart">
    <h2 id="remaining">{words.teeth_to_go(mouth.count(tooth => not tooth.is_sound()))}</h2>
    <ol class="teeth" aria-label="Teeth">
      for position, tooth in mouth key position {
        <ToothCell
          tooth={tooth}
          number={position + 1}
          is_current={procedure?.tooth == position}
          is_asked={asked == position}
          on.click={on.point(position)}
        />
      }
    </ol>
    <p id="procedure">
      if procedure is some(chosen) {
        {words.procedure(chosen)}
      } else {
        "One last flinch to let out"
      }
    </p>
    // She only passes over the tooth that's asked for when she can't reach its tool.
    if asked is some(position)
        and procedure?.tooth != position
        and mouth.get(position)?.needs is some(treatment) {
      <p id="waiting">"Tooth {position + 1} is waiting for the {treatment.tool.label}"</p>
    }
    <ul class="tools" aria-label="Tools">
      for tool in Tool.all {
        <li class.astray={not in_reach.has(tool)}>
          {tool.label}
          if not in_reach.has(tool) { <span class="sr-only">" (out of reach)"</span> }
        </li>
      }
    </ul>
  </section>
}

// A sound tooth keeps its button, which may have the focus when she finishes it.
view ToothCell(tooth: Tooth, number: Int, is_current: Bool, is_asked: Bool, ...button) {
  <li class.ailing={not tooth.is_sound()} class.current={is_current}>
    <button
      class="plain"
      aria-pressed={is_asked}
      aria-disabled={tooth.is_sound()}
      tabindex={if tooth.is_sound() { -1 } else { 0 }}
      ...
    >
      if tooth.needs is some(treatment) {
        <div style.width="{tooth.progress * 100 / treatment.work}%"></div>
        <b>
          if is_asked { <Icon name={icons.pointer}/> }
          "{number} "
        </b>
        <span>{words.ailment(treatment)}</span>
      } else {
        <Icon name={icons.sparkles}/>
        <span class="sr-only">"Sound"</span>
      }
    </button>
  </li>
}
