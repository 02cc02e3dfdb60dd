.new-time { width: 100%; max-width: 38rem; margin-inline: auto }
hgroup p { overflow-wrap: anywhere }
