// Each part of the house has an icon and a color, by which its jobs can be spotted on any screen.
import icons { Icon }
import ../../share/job_list { Area }

pub table color_of(area: Area) -> Literal {
  :other                 => "var(--muted-foreground)"
  :roof or :structure    => "light-dark(#a8482a, #e9967a)"
  :windows               => "light-dark(#4a6a9b, #9db8e3)"
  :kitchen               => "light-dark(#a06f0c, #e2b659)"
  :bathroom or :plumbing => "light-dark(#26787c, #73c6c9)"
  :bedroom               => "light-dark(#7a5695, #c3a3dd)"
  :living                => "light-dark(#a04468, #e595b4)"
  :heating or :electrics => "light-dark(#bd5d12, #f2a25f)"
  :outside               => "light-dark(#55792f, #a3c97b)"
}

pub view AreaIcon(area: Area) {
  <span class="tile" style.color={color_of(area)}>
    <Icon
      name={match area {
        :other => icons.hammer
        :roof => icons.house
        :structure => icons.brick_wall
        :windows => icons.grid_2x2
        :kitchen => icons.cooking_pot
        :bathroom => icons.bath
        :bedroom => icons.bed_double
        :living => icons.sofa
        :heating => icons.flame
        :electrics => icons.zap
        :plumbing => icons.droplets
        :outside => icons.trees
      }}
    />
  </span>
}
