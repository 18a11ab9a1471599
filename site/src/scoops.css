p { margin: 0; font-size: 0.875rem; line-height: 1.35 }
span { white-space: nowrap }

@container sideways (width > 0) {
  p { font-size: 0.8rem }
}
