id	pl
TUT_SAFETY	Na moście trzymaj kciuk na prawej gałce, {hero}.
TUT_LOOK	Wychyl prawą gałkę, aby się rozejrzeć.
TUT_JUMP	Naciśnij przycisk A, aby przeskoczyć nad strumieniem.
TUT_COMBO	Skacz przyciskiem A, a uniki rób przyciskiem B.
TUT_LOOT	Przeładuj kuszę przyciskiem X albo otwórz skrzynię przyciskiem Y.
TUT_SHOOT	Pociągnij <b>prawy spust</b>, aby strzelić. Bełty: %d.
TUT_SNEAK	Utopiec śpi. Nie naciskaj przycisku A!
TUT_MAP	Po naciśnięciu przycisku Widok zobaczysz mapę: {region}.
TUT_WALK	Poruszaj się lewą gałką.
TUT_AIM	Przytrzymaj lewy spust, aby wycelować.
HINT_CLIMB	Przycisk A służy też do wspinaczki.
HUD_WELL	[Y] Zajrzyj do studni
QTE_STRZYGA	NACIŚNIJ SZYBKO PRZYCISK B!
MENU_START	Naciśnij przycisk A, aby rozpocząć.
MENU_FOOTER	[A] Wybierz  [B] Wróć
MENU_SAVED	Zapisano grę w miejscu {0}.
DLG_BABA_01	No cóż, {hero}. Pora na plan B.
DLG_BABA_02	Las pamięta każdego, kto do niego wszedł.
