[ᎠᎹ||salt] [ᎠᏆᏚᎵᎭ|ᎤᏚᎵᎭ|wants]. [ᏩᏙ||thank you].
