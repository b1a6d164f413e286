.about { margin: 0; overflow: hidden; text-overflow: ellipsis; white-space: nowrap }
