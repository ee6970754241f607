// How each species looks, as SVG paths. A fish faces right, with its middle at the origin.
import ./species { Species }

pub data Eye { x: F64, y: F64, radius: F64 }

// The layers, from back to front. `lights` is a row of dots, and `glass` can be seen through.
pub data Plate {
  fins: Text,
  feelers: Text = "",
  gape: Text = "",
  teeth: Text = "",
  body: Text,
  lines: Text = "",
  lights: Text = "",
  lamp: Text = "",
  glass: Text = "",
  eye: Eye,
}

pub table plate_of(species: Species) -> Plate {
  :swallower   => Plate {
    fins: "M-42 0L-62-14Q-56 0-62 14ZM14-15L4-27L-6-14ZM-8-13L-16-22L-36-11L-38-3Z",
    gape: "M56-4L26 3L55 10Z",
    teeth: "M57-4l-2 8l-2-7zM50-3l-2 7l-2-6zM42-1l-1.5 5l-2-4zM53 10l-2-6l-2 5zM45 8l-1.5-4l-2 3z",
    body: "M-45-2C-25-14 10-19 34-17C46-15 56-10 60-4L28 3L58 9C50 16 36 17 22 15C0 13-25 8-45 3Z",
    lines: "M20-9Q14 0 19 9M10 1L-6-3M10 3L-7 3M10 5L-4 8M35-15L47-12",
    eye: Eye { x: 41.0, y: -8.0, radius: 4.2 },
  }
  :anglerfish  => Plate {
    fins: "M-23 3L-43-11Q-49 3-43 17ZM-16-12L-24-24L-4-19Z",
    feelers: "M10-19C14-33 38-33 42-20",
    gape: "M29-5L6 5L33 7Z",
    teeth: "M29-6l-1 8l-4-6zM21-2l-1 6l-3-4zM35 7l0-10l-4 10zM26 7l-1-6l-3 6z",
    body: "M-27 1C-22-20 4-27 20-17C26-13 29-8 30-5L8 4L36 6C34 19 16 26 0 24C-12 23-23 15-27 5Z",
    lines: "M-4 4L-15 1M-4 7L-16 8M-4 10L-13 14",
    lamp: "M42-17h0",
    eye: Eye { x: 12.0, y: -10.0, radius: 5.5 },
  }
  :barreleye   => Plate {
    fins: "M-28 3L-46-10L-41 3L-46 16ZM-10-9L-19-21L-24-4ZM2 14L-12 26L-12 12Z",
    body: "M-32 0C-20-10-6-14 6-13L9 0L41 2C42 10 26 18 4 18C-10 18-24 12-32 6Z",
    lines: "M40 7L31 8M3 4Q0 9 3 14M-8-6q-4 4 0 8M-16-3q-4 4 0 8M-8 5q-4 4 0 8",
    glass: "M4-13C16-26 40-20 41 2L8 1Z",
    eye: Eye { x: 22.0, y: -7.0, radius: 7.0 },
  }
  :coffinfish  => Plate {
    fins: "M-22 2L-39-8Q-43 2-39 12ZM-6 12L-14 25L0 24L4 12ZM14 12L12 24L25 24L21 12Z",
    feelers: "M16-18l3-6M5-19l0-5M-6-17l-2-5M-15-11l-3-4",
    body: "M-27-1C-18-16 2-22 20-18C32-14 34 4 29 13C20 21-12 20-27 6Z",
    lines: "M31 6Q22-1 15 8M-8-6h0M-1-11h0M-14 2h0M-3 2h0M-6 10h0M4 9h0",
    eye: Eye { x: 17.0, y: -8.0, radius: 5.0 },
  }
  :dragonfish  => Plate {
    fins: "M-43 0L-57-10L-53 0L-57 10ZM-24-6L-36-17L-40-2ZM-24 6L-36 15L-40 2Z",
    feelers: "M42 9C42 22 32 17 26 22",
    gape: "M52-4L32 1L52 6Z",
    teeth: "M53-5l-1 8l-3-7zM45-3l-1 6l-3-5zM55 6l0-7l-3 7z",
    body: "M-47-2C-20-10 20-14 40-12C48-11 53-8 54-4L34 1L56 5C46 12 30 12 16 11C-6 10-28 7-47 2Z",
    lines: "M26-7Q22 0 25 6",
    lights: "M17 6Q-8 5-36 1",
    lamp: "M24 22h0",
    eye: Eye { x: 39.0, y: -6.5, radius: 3.8 },
  }
  :eelpout     => Plate {
    fins: "M24-11C4-24-12-6-28-10C-40-14-50-10-56 0C-44 0-38 14-22 15C-8 16 2 12 10 8Z",
    body: "M-53-2C-38-10-28 0-14-4C2-10 18-17 36-12C48-9 52-2 50 4C46 14 30 13 16 9C2 6-8 12-22 10C-36 8-40-2-53-2Z",
    lines: "M50 2Q42-1 37 6M24-6Q20 0 24 6M10-7l-2 7M-2-4l-2 7M-14 0l-1 6M-26 0l-1 5",
    eye: Eye { x: 36.0, y: -5.0, radius: 4.2 },
  }
  :fangtooth   => Plate {
    fins: "M-19 1L-35-10L-31 1L-35 12ZM2-16L-9-25L-16-7ZM-2 14L-12 21L-15 7Z",
    gape: "M25-4L5 5L25 12Z",
    teeth: "M26-5l-1 14l-4-12zM17-1l-1 8l-3-6zM30 12l1-17l-5 16zM21 10l-1-8l-3 7z",
    body: "M-23-2C-12-16 8-23 20-16C25-13 27-8 27-4L7 4L30 11C22 21 0 22-10 13L-23 4Z",
    lines: "M2-10Q-4 0 0 11M-9-5l-3 4l3 4M9-17L21-13",
    eye: Eye { x: 14.0, y: -9.0, radius: 4.5 },
  }
  :gulper_eel  => Plate {
    fins: "M4-2C6 22 30 30 44 21C50 17 53 12 54 8Z",
    feelers: "M-28 0C-40 8-44-8-51-8",
    gape: "M51-18L8-3L52 8Q45-4 51-18Z",
    body: "M-32 1C-18-6-8-11 8-14C24-18 42-25 54-20L12-3L55 7L53 11L6 4C-8 2-20 2-32 3Z",
    lines: "M14 9Q22 20 36 19",
    lamp: "M-52-8h0",
    eye: Eye { x: 41.0, y: -21.0, radius: 3.8 },
  }
  :hatchetfish => Plate {
    fins: "M-22-5L-36-15L-33-5L-36 5ZM6-15L-3-26L-8-11Z",
    body: "M-25-8L-8-12C4-20 18-19 24-8C28 4 20 22 6 24C-4 24-8 12-10 2L-25-2Z",
    lines: "M25-3L19 7M8-1Q5 6 9 12M-3-8v9",
    lights: "M17 14Q8 24-3 12",
    eye: Eye { x: 14.0, y: -8.0, radius: 6.0 },
  }
  :icefish     => Plate {
    fins: "M-38 1L-52-9Q-55 1-52 11ZM16-9L10-27L2-22L-2-8ZM-4-8L-9-16L-32-9L-35 0ZM14 8L0 22L3 7Z",
    body: "M-42-1C-20-9 10-14 26-11C34-8 42-3 52-1Q55 3 51 6C30 13-10 12-42 4Z",
    lines: "M52 2.5L33 3M17-6Q13 1 17 8M2-7l-3 13M-10-5l-3 11M-22-3l-2 7",
    eye: Eye { x: 27.0, y: -5.0, radius: 4.5 },
  }
  :jellynose   => Plate {
    fins: "M20-12L8-28L4-10ZM4 8C-14 20-38 14-52 3L-20 2Z",
    feelers: "M22 11L16 23",
    body: "M-53 2C-26-2 0-16 22-15C30-15 34-11 38-10C52-12 54 8 40 7C34 15 14 14 0 10C-18 6-36 5-53 2Z",
    lines: "M39 7Q33 8 29 5M14-6Q10 0 14 7M0-3h0M-9 1h0M-19 1h0",
    glass: "M38-10C52-12 54 8 40 7C35 3 34-5 38-10Z",
    eye: Eye { x: 26.0, y: -6.0, radius: 4.2 },
  }
  :kitefin     => Plate {
    fins: "M-38 0L-57-22L-51 0L-55 13ZM12-14L-4-29L-8-12ZM-20-9L-29-17L-30-5ZM18 12L2 26L2 12Z",
    body: "M-44-3C-22-12 10-20 34-15C46-12 56-6 56-1C52 10 34 17 12 16C-10 15-28 9-44 3Z",
    lines: "M49 5Q40 9 33 4M23-6q-3 5 0 10M18-6q-3 5 0 10M13-6q-3 5 0 10",
    lights: "M22 12Q-4 12-30 4",
    eye: Eye { x: 38.0, y: -6.0, radius: 4.6 },
  }
  :lanternfish => Plate {
    fins: "M-18 1L-31-8L-27 1L-31 10ZM4-9L-4-18L-9-6ZM-2 9L-10 16L-11 6Z",
    body: "M-21-1C-8-10 10-14 20-8C26-4 27 3 22 7C12 14-8 11-21 3Z",
    lines: "M24 4L17 5",
    lights: "M11 7Q-2 7-15 1",
    eye: Eye { x: 14.0, y: -3.0, radius: 5.2 },
  }
}
