// The made-up baby, as a camera under the screen would see them. The style sheet turns the head.
import ../rules/practice { Baby, Pose }

pub view BabyFace(baby: Baby, pose: Pose) {
  <svg
    class="baby baby-{baby.name} pose-{pose.name}"
    viewBox="0 0 400 300"
    preserveAspectRatio="xMidYMax meet"
    role="img"
    aria-label="{baby.called} is {pose.description}"
  >
    <path class="clothes" d="M92 300c2-52 40-78 108-78s106 26 108 78z"/>
    <path class="bib" d="M146 230c0 38 24 56 54 56s54-18 54-56q-54-18-108 0z"/>
    <g class="head">
      <g class="ears"><circle cx="104" cy="152" r="19"/><circle cx="296" cy="152" r="19"/></g>
      <path
        class="skin"
        d="M200 40c58 0 94 42 94 96 0 10 4 20 4 34 0 46-44 70-98 70s-98-24-98-70c0-14 4-24 4-34 0-54 36-96 94-96z"
      />
      <Hair baby={baby}/>
      <g class="features">
        <ellipse class="cheek" cx="146" cy="184" rx="17" ry="12"/>
        <ellipse class="cheek" cx="254" cy="184" rx="17" ry="12"/>
        <path class="nose" d="M192 174q8 8 16 0"/>
        if pose is :crying { <Crying/> } else { <Content/> }
      </g>
    </g>
  </svg>
}

view Hair(baby: Baby) {
  <g class="hair">
    match baby {
      :ada => for (x, y) in [
        (152, 62), (174, 49), (200, 45), (226, 49), (248, 62), (187, 62), (213, 62),
      ]
          key x {
        <circle cx={x} cy={y} r="13"/>
      }
      :milo => <path d="M198 60q-16-18-4-36M204 60q2-22 20-28M190 62q-14-6-24-22"/>
      :noor => <path
        class="fringe"
        d="M110 112c8-44 42-72 90-72s82 28 90 72c-18-10-44-26-56-46-26 22-88 20-124 46z"
      />
    }
  </g>
}

view Content() {
  <path class="brows" d="M148 115q13-9 27-4M252 115q-13-9-27-4"/>
  <g class="eyes">
    for x in [163, 237] {
      <ellipse cx={x} cy="146" rx="19" ry="18" fill="#fffdf8"/>
      <g class="pupil">
        <circle cx={x} cy="146" r="13" fill="#2c1a14"/>
        <circle cx={x + 4} cy="141" r="3.5" fill="white"/>
      </g>
      <path class="lid" d="M{x - 21} 149a21 22 0 0 1 42 0q-21 6-42 0z"/>
    }
  </g>
  <path class="mouth" d="M186 199q14 4 28 0-2 14-14 14t-14-14z"/>
}

view Crying() {
  <path class="brows" d="M148 122q16-2 28-14M252 122q-16-2-28-14"/>
  <path class="shut" d="M146 150q16-14 34-2M254 150q-16-14-34-2"/>
  <path class="tears" d="M143 158q-14 22 0 22t0-22zM257 158q-14 22 0 22t0-22z"/>
  <path class="mouth" d="M174 220q2-30 26-30t26 30q-26-7-52 0z"/>
}
