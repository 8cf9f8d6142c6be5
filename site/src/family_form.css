.introduction { width: 100%; max-width: 34rem; margin-inline: auto }
