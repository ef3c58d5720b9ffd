// Dr. Plover's notes: the teeth that remain, the tools in reach, and what she has chosen to do.
import icons { Icon }
import ./rules/dentist { Procedure }
import ./rules/teeth { Tooth }
import ./rules/tools { Tool }
import ./words

pub view Chart(mouth: [Tooth], in_reach: [Tool], procedure: Procedure?) {
  <section class="paper" aria-label="Dr. Plover's chart">
    <h2 id="remaining">{words.teeth_to_go(mouth.count(tooth => not tooth.is_sound()))}</h2>
    <ol class="teeth" aria-label="Teeth">
      for position, tooth in mouth key position {
        <ToothCell tooth={tooth} is_current={procedure?.tooth == position}/>
      }
    </ol>
    <p id="procedure">
      if procedure is some(chosen) {
        {words.procedure(chosen)}
      } else {
        "One last flinch to let out"
      }
    </p>
    <ul class="tools" aria-label="Tools">
      for tool in Tool.all {
        <li class.astray={not in_reach.has(tool)}>
          {tool.label}
          if not in_reach.has(tool) { <span class="sr-only">" (out of reach)"</span> }
        </li>
      }
    </ul>
  </section>
}

view ToothCell(tooth: Tooth, is_current: Bool) {
  if tooth.needs is some(treatment) {
    <li class="ailing" class.current={is_current}>
      <div style.width="{tooth.progress * 100 / treatment.work}%"></div>
      <span>{words.ailment(treatment)}</span>
    </li>
  } else {
    <li><Icon name={icons.sparkles}/><span class="sr-only">"Sound"</span></li>
  }
}
