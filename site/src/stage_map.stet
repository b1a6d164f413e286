// A drawing of how far each point has traveled, with a stop for each stage that has heard it.
import icons { Icon }
import ../../share/procedure { final_stage }
import ../../src/case_file { ShownFinding, ShownPoint }
import ./point_card { standing_text, verdict_class, verdict_text }

pub view StageMap(points: List<ShownPoint>) {
  <figure class="card map" aria-label="How far each point has gone">
    <div class="track" aria-hidden="true">
      <span class="label"></span>
      for stage in 1..=final_stage {
        <span class="eyebrow">
          if stage == final_stage { "Final stage" } else { "Stage {stage}" }
        </span>
      }
    </div>
    for point in points { <Track point={point}/> }
  </figure>
}

view Track(point: ShownPoint) {
  <div class="track" id="track-{point.number}">
    <a class="label" href="#point-{point.number}">
      <strong>"{point.number}. "</strong>{point.grievance}
    </a>
    for finding in point.findings { <Stop point={point} finding={finding}/> }
    if point.standing is :awaiting_finding {
      <span class="stop"><span class="pill waiting">"Waiting"</span></span>
    }
  </div>
}

view Stop(point: ShownPoint, finding: ShownFinding) {
  live is_appealed = finding.appeal is not none

  <span class="stop" class.appealed={@is_appealed}>
    <span class="pill {verdict_class(finding.verdict)}">
      {verdict_text(finding.verdict)}
      if not @is_appealed and point.standing is :accepted | :final {
        <span class="lock" role="img" aria-label={standing_text(point.standing)}>
          <Icon name={icons.lock}/>
        </span>
      }
    </span>
  </span>
}
