.current-project { padding: .5rem .625rem }
.current-project p { margin: 0; font-size: .875em }
a { position: relative }
.count { margin-inline-start: auto; min-width: 1.375rem; padding-inline: .3rem; border-radius: 1rem; text-align: center; font-size: .75rem; font-weight: 600; line-height: 1.25rem; background: var(--primary); color: var(--primary-foreground) }

/* The links are along the bottom of a phone, where the count sits on the icon's corner. */
@media (max-width: 48rem) {
  .count { position: absolute; top: .125rem; inset-inline-start: calc(50% + .375rem); line-height: 1rem; min-width: 1rem; font-size: .6875rem }
}
