// Small labels that several screens use.
import icons { Icon }
import ../rules/groups { Stars }
import ../rules/marks { Theme, Verdict }

pub view Rating(stars: Stars) {
  <span class="stars" role="img" aria-label={stars.with_noun("star", "stars")}>
    {"★".repeat(stars)} <span class="unlit">{"★".repeat(5 - stars)}</span>
  </span>
}

pub view VerdictIcon(verdict: Verdict) {
  match verdict {
    :praise => <Icon name={icons.thumbs_up}/>
    :complaint => <Icon name={icons.thumbs_down}/>
  }
}

pub view ThemeTag(theme: Theme) {
  <span class="theme-tag {theme.verdict.name}">
    <VerdictIcon verdict={theme.verdict}/>
    <span class="sr-only">"{theme.verdict.label}: "</span>
    {theme.topic}
  </span>
}
