// A song's cover. The release day picks its colors and pattern, so no two on a chart look alike.
import ../rules/chart { Song }

// Songs that come out on neighboring days get hues that are far apart.
pub fn hue_of(song: Song) -> Int { 30 + song.released % 8 * 3 % 8 * 42 }

// This can be drawn in HTML, or placed inside another drawing by `x` and `y`.
pub view Sleeve(song: Song, size: Int = 36, x: Int = 0, y: Int = 0) {
  <svg class="sleeve" viewBox="0 0 36 36" x={x} y={y} width={size} height={size} aria-hidden="true">
    if song.is_ours {
      <rect width="36" height="36" rx="3" fill="#e23d28"/>
      <circle cx="18" cy="18" r="14" fill="#1d1a20"/>
      <circle cx="18" cy="18" r="10" fill="none" stroke="#55505a"/>
      <circle cx="18" cy="18" r="5.5" fill="#ffd45e"/>
      <circle cx="18" cy="18" r="1.3" fill="#1d1a20"/>
    } else {
      <rect width="36" height="36" rx="3" fill="hsl({hue_of(song)} 38% 36%)"/>
      <g fill="hsl({hue_of(song) + 50} 65% 78%)"><Pattern number={song.released % 8}/></g>
    }
  </svg>
}

view Pattern(number: Int) {
  match number {
    0 => <path d="M5 23a13 13 0 0 1 26 0zM5 26h26v2H5zM9 30h18v2H9z"/>
    1 => <path d="M6 18h4v12H6zM13 8h4v22h-4zM20 14h4v16h-4zM27 21h4v9h-4z"/>
    2 => <path d="M18 4l4 10 10 4-10 4-4 10-4-10-10-4 10-4z"/>
    3 => <path d="M21 4L8 20h8l-2 12 14-17h-9z"/>
    4 => <path d="M6 6h8v8H6zM22 6h8v8h-8zM14 14h8v8h-8zM6 22h8v8H6zM22 22h8v8h-8z"/>
    5 => <path d="M22 6a12 12 0 1 0 8 17A11 11 0 0 1 22 6z"/>
    6 => <path d="M4 30l10-20 6 11 4-6 8 15z"/>
    else => <path d="M18 30L7 18a6.5 6.5 0 0 1 11-7 6.5 6.5 0 0 1 11 7z"/>
  }
}
