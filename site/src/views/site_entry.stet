// What's typed into the site form, and how that becomes a site.
import calls
import unicode
import ../rules/antenna { Name }
import ../rules/site { Allowance, GroundRun, Site }
import ../rules/tower { FaceWidth, Leg, Shape, Tower, TowerHeight }
import ../rules/units { Bearing }
import ../rules/wind { Speed, Terrain, Wind }

pub data Entry {
  name: Name,
  allowance: Allowance,
  shape: Shape,
  height: TowerHeight,
  base_width: FaceWidth,
  top_width: FaceWidth,
  // This is left blank for a tower that tapers all the way up.
  taper_end: TowerHeight?,
  leg_a_bearing: Bearing,
  speed: Speed,
  terrain: Terrain,
  ladder: Leg,
  ground_run: GroundRun,
}

pub fn Entry.site(self) -> Site {
  tower = @tower()
  if not tower.has(@ladder) {
    fail calls.invalid("This tower has no such leg.", field: "ladder")
  }

  Site {
    name: unicode.trim(@name),
    tower,
    wind: Wind { speed: @speed, terrain: @terrain },
    allowance: @allowance,
    ladder: @ladder,
    ground_run: @ground_run,
  }
}

fn Entry.tower(self) -> Tower {
  taper_end = @taper_end else @height
  if @top_width > @base_width {
    fail calls.invalid("This can't be wider than the base.", field: "top_width")
  }

  if taper_end > @height {
    fail calls.invalid("This can't be above the top.", field: "taper_end")
  }

  Tower {
    shape: @shape,
    height: @height,
    base_width: @base_width,
    top_width: @top_width,
    taper_end,
    leg_a_bearing: @leg_a_bearing,
  }
}
