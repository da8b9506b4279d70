// How the figures were reached, for an engineer to judge them by.
import ../rules/cable { slack }
import ../rules/footprint { beam_margin, panel_spread }
import ../rules/load { direction_count, direction_step }
import ../wording { metres }

pub view Method() {
  <ul>
    <li>
      <strong>"Load"</strong>
      " is each antenna's drag times its height, totalled about the base for {direction_count} winds, {direction_step}° apart. "
      "Equipment awaiting removal counts in full, and nothing is taken to shelter anything else. Each figure is rounded up."
    </li>
    <li>
      <strong>"Drag"</strong>
      " uses a pressure of 0.613 Kz V², with TIA-222's Kz for the terrain. A dish has a shroud half as deep as it's wide, "
      "and coefficients of 1.3 from the front and 1.0 from the side and behind. A panel is 0.15 m deep, with 1.4 all round. "
      "The front and side areas are blended by cos² and sin². "
      <strong>"No engineer has checked this wind model."</strong>
    </li>
    <li>
      <strong>"Beams"</strong>
      " are level, and need {metres(beam_margin)} round the antenna's face, from the ground too. A panel's also spreads {panel_spread}° to each side. "
      "All that's within the legs counts as steel, and a dish counts as the box that holds it. "
      "An antenna's own arm counts in its beam, but isn't checked for striking it."
    </li>
    <li>
      <strong>"Cables"</strong>
      " run from the cabinet, up the ladder's leg, round the tower and out along the arm, with {slack} m of slack."
    </li>
    <li>
      <strong>"Not checked:"</strong>
      " wind on the tower, brackets and cables; load and gust factors; twist; the strength of any member; "
      "radio interference; and the path beyond the tower. This sheet isn't a structural analysis."
    </li>
  </ul>
}
