// One of the label's singles, with its sleeve.
import ../rules/chart { Song }
import ./sleeve { Sleeve }

pub view Single(song: Song, caption: Str) {
  <div class="single">
    <Sleeve song={song} size={52}/>
    <p><b>{song.title}</b><small>{caption}</small></p>
  </div>
}
