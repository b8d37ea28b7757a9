// The pictures. Those that are built in are bold and simple, since young babies see little detail.
import ../rules/study { Drawing, Picture }
import ../state/gallery

pub view PictureView(picture: Picture) {
  <PictureFrom files={gallery.files} picture={picture}/>
}

pub view PictureFrom(files: Map<Text, File>, picture: Picture) {
  match picture {
    :drawn(drawing) => <svg
      class="picture"
      viewBox="0 0 120 120"
      role="img"
      aria-label={drawing.label}
    >
      <rect width="120" height="120" fill="white"/>
      <Shapes drawing={drawing}/>
    </svg>
    :own(name) => if files.get(name) is some(file) {
      <img class="picture" file={file} alt={name}/>
    }
  }
}

view Shapes(drawing: Drawing) {
  match drawing {
    :bullseye => for radius in [5, 25, 45] {
      <circle cx="60" cy="60" r={radius} fill="none" stroke="black" stroke-width="10"/>
    }
    :checkers => for cell in 0..25 if cell % 2 == 0 {
      <rect x={10 + cell % 5 * 20} y={10 + cell / 5 * 20} width="20" height="20"/>
    }
    :face => {
      <circle cx="60" cy="60" r="47" fill="none" stroke="black" stroke-width="7"/>
      for x in [43, 77] { <circle cx={x} cy="49" r="8"/> }
      <path d="M37 71h46a23 21 0 0 1-46 0z"/>
    }
    :stripes => for x in 15..=95 by 20 { <rect x={x} y="10" width="10" height="100"/> }
    :dots => for cell in 0..9 {
      <circle cx={25 + cell % 3 * 35} cy={25 + cell / 3 * 35} r="13"/>
    }
    :star => <path d="M60 10l14 36 38 2-30 24 10 37-32-21-32 21 10-37-30-24 38-2z"/>
  }
}
