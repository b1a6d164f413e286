// One point of a complaint. Its children are the fields for whatever the user can add to it.
import ../../src/case_file { ShownPoint }

pub view PointCard(point: ShownPoint, children: view()) {
  <article class="card point" id="point-{point.number}">
    <div class="row">
      <h2>"Point {point.number}"</h2>
    </div>
    <p class="written grievance">{point.grievance}</p>
    <p class="written"><strong>"Remedy sought: "</strong>{point.remedy}</p>
    children()
  </article>
}
