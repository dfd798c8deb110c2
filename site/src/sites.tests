import ./profile

// No site on the page loses a beam. This one's left pass loses some in a trench, and its right
// none.
pub const trench = Site {
  name: "Trench",
  story: "",
  moral: "",
  sea: Sea {
    water: profile.uniform(1500),
    seabed: Seabed { mounds: [Mound { x: -480.0, height: -60.0, width: 120.0 }] },
  },
  stale: profile.uniform(1500),
}
