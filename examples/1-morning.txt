[[ᎣᏍᏓ||good] [ᏑᎾᎴᎢ||morning]||good morning]!
[ᎠᎹ||water] [ᎠᏆᏚᎵᎭ|ᎤᏚᎵᎭ|wants]. [ᏩᏙ||thank you].
