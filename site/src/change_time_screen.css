.new-time { width: 100%; max-width: 38rem; margin-inline: auto; gap: 1rem }
hgroup p { overflow-wrap: anywhere }
#present { margin: 0 }
