// Each site is dug at its own time of day.
import ../rules/sites { Site }

// The mist is given as red, green and blue, and the tint is laid over the whole landscape.
pub data Weather { zenith: Text, haze: Text, glow: Text, hills: Text, mist: Text, tint: Text }

pub fn at(site: Site) -> Weather {
  match site {
    :moor => dawn
    :fen => noon
    :moss => dusk
    :forest => moonlight
  }
}

const dawn = Weather {
  zenith: "#7f97a3",
  haze: "#d9bfa6",
  glow: "#f6d5a0",
  hills: "#a79a9c",
  mist: "226 208 182",
  tint: "transparent",
}

const noon = Weather {
  zenith: "#5f9bc4",
  haze: "#a9cddb",
  glow: "#e3eedd",
  hills: "#86a5a8",
  mist: "208 226 208",
  tint: "rgb(50 120 70 / 0.3)",
}

const dusk = Weather {
  zenith: "#463a6b",
  haze: "#b5667a",
  glow: "#f7a05c",
  hills: "#694a6b",
  mist: "206 140 128",
  tint: "rgb(84 34 66 / 0.36)",
}

const moonlight = Weather {
  zenith: "#0c1428",
  haze: "#1d3048",
  glow: "#48627a",
  hills: "#1c2b3d",
  mist: "104 130 148",
  tint: "rgb(22 48 78 / 0.58)",
}
