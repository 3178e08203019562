// A cutaway drawing of a farmhouse, in which the parts that get some work are colored in.
import ../../share/job_list { Area }
import ./area_icon { color_of }

pub view Farmhouse(colored: [Area], ...svg) {
  <svg viewBox="0 0 320 236" role="img" ...>
    <path class="ground" d="M4 204H316"/>
    for area in Area.all {
      outline = outline_of(area) else continue
      <path
        d={outline}
        data-area={area.name}
        class.colored={colored.has(area)}
        style.color={if colored.has(area) { color_of(area) } else { "var(--input)" }}
      />
    }
  </svg>
}

// Each outline is the part's room or main shape, and then whatever stands in it.
table outline_of(area: Area) -> Literal? {
  :other     => none
  :roof      => "M36 92 140 12 244 92H226L140 26 54 92Z M188 49V26H206V63Z M185 26H209"
  :structure => "M54 92H226V204H54Z M61 98V144H137V98Z M143 98V144H219V98Z M61 150V199H137V150Z M143 150V199H219V150Z"
  :bedroom   => "M68 88 140 33 212 88Z M116 88V67 M116 75H164V83H116Z M164 83V88 M120 70H132V75H120Z"
  :bathroom  => "M64 101H134V141H64Z M76 125H122Q122 137 112 137H86Q76 137 76 125Z M86 137V141 M112 137V141 M81 125V113Q81 108 87 108V113"
  :windows   => "M155 106H176V136H155Z M155 121H176 M165.5 106V136 M186 106H207V136H186Z M186 121H207 M196.5 106V136"
  :kitchen   => "M64 153H134V196H64Z M69 177H93V196H69Z M74 183H88V191H74Z M75 170H86V177H75Z M100 181H129 M104 181V196 M125 181V196"
  :living    => "M146 153H216V196H146Z M190 172H211V196H190Z M187 172H214 M195 196V186Q200.5 177 206 186V196 M152 181H157V187H176V181H181V194H152Z"
  :electrics => "M114 153V161 M107 168Q114 154 121 168Z M166 153V161 M159 168Q166 154 173 168Z M14 204V96 M7 103H21 M14 103Q34 122 54 112Q34 122 14 103"
  :heating   => "M24 180H50V204H24Z M37 185A7 7 0 1 1 36.9 185 M33 188 41 196 M41 188 33 196 M197 20Q192 13 201 11T212 3Q210 9 201 11T197 20"
  :plumbing  => "M96 204V223H196V218H101V204Z M204 211H240Q248 211 248 220T240 230H204Q196 230 196 220T204 211Z"
  :outside   => "M262 172A16 16 0 0 1 256 143 21 21 0 0 1 296 143 16 16 0 0 1 290 172Z M276 204V152 M276 166 267 157 M276 161 284 153 M232 200H264V204H232Z"
}
