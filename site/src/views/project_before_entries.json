{"strings":"TUT_1=Użyj przycisku B.\nTUT_2=Użyj lewej gałki analogowej.\nTUT_3=Użyj lewego drążka.\nTUT_4=Użyj przycisku X.\nDLG_1=A teraz?","setup":{"verbs":[{"id":1,"takes":"accusative","forms":[["command","naciśnij"],["ongoing_command","naciskaj"],["infinitive","nacisnąć"],["ongoing_infinitive","naciskać"],["future","naciśniesz"],["participle","naciskając"],["noun","naciśnięcie"],["noun_after","naciśnięciu"]]},{"id":2,"takes":"accusative","forms":[["command","wciśnij"],["ongoing_command","wciskaj"],["infinitive","wcisnąć"],["ongoing_infinitive","wciskać"],["future","wciśniesz"],["participle","wciskając"],["noun","wciśnięcie"],["noun_after","wciśnięciu"]]},{"id":3,"takes":"accusative","forms":[["command","przytrzymaj"],["ongoing_command","trzymaj"],["infinitive","przytrzymać"],["ongoing_infinitive","trzymać"],["future","przytrzymasz"],["participle","trzymając"],["noun","przytrzymanie"],["noun_after","przytrzymaniu"]]},{"id":4,"takes":"accusative","forms":[["command","puść"],["ongoing_command","puszczaj"],["infinitive","puścić"],["ongoing_infinitive","puszczać"],["future","puścisz"],["participle","puszczając"],["noun","puszczenie"],["noun_after","puszczeniu"]]},{"id":5,"takes":"accusative","forms":[["command","pociągnij"],["ongoing_command","pociągaj"],["infinitive","pociągnąć"],["ongoing_infinitive","pociągać"],["future","pociągniesz"],["participle","pociągając"],["noun","pociągnięcie"],["noun_after","pociągnięciu"]]},{"id":6,"takes":"accusative","forms":[["command","wychyl"],["ongoing_command","wychylaj"],["infinitive","wychylić"],["ongoing_infinitive","wychylać"],["future","wychylisz"],["participle","wychylając"],["noun","wychylenie"],["noun_after","wychyleniu"]]},{"id":7,"takes":"instrumental","forms":[["command","kliknij"],["ongoing_command","klikaj"],["infinitive","kliknąć"],["ongoing_infinitive","klikać"],["future","klikniesz"],["participle","klikając"],["noun","kliknięcie"],["noun_after","kliknięciu"]]},{"id":8,"takes":"instrumental","forms":[["command","porusz"],["ongoing_command","poruszaj"],["infinitive","poruszyć"],["ongoing_infinitive","poruszać"],["future","poruszysz"],["participle","poruszając"],["noun","poruszenie"],["noun_after","poruszeniu"]]},{"id":9,"takes":"genitive","forms":[["command","dotknij"],["ongoing_command","dotykaj"],["infinitive","dotknąć"],["ongoing_infinitive","dotykać"],["future","dotkniesz"],["participle","dotykając"],["noun","dotknięcie"],["noun_after","dotknięciu"]]}],"source":{"id":10,"name":"Xbox","controls":[{"id":11,"forms":[["nominative","przycisk A"],["genitive","przycisku A"],["dative","przyciskowi A"],["accusative","przycisk A"],["instrumental","przyciskiem A"],["locative","przycisku A"],["symbol","A"]],"verbs":[["press",1],["hold",3],["release",4]]},{"id":12,"forms":[["nominative","przycisk B"],["genitive","przycisku B"],["dative","przyciskowi B"],["accusative","przycisk B"],["instrumental","przyciskiem B"],["locative","przycisku B"],["symbol","B"]],"verbs":[["press",1],["hold",3],["release",4]]},{"id":13,"forms":[["nominative","przycisk X"],["genitive","przycisku X"],["dative","przyciskowi X"],["accusative","przycisk X"],["instrumental","przyciskiem X"],["locative","przycisku X"],["symbol","X"]],"verbs":[["press",1],["hold",3],["release",4]]},{"id":14,"forms":[["nominative","przycisk Y"],["genitive","przycisku Y"],["dative","przyciskowi Y"],["accusative","przycisk Y"],["instrumental","przyciskiem Y"],["locative","przycisku Y"],["symbol","Y"]],"verbs":[["press",1],["hold",3],["release",4]]},{"id":15,"forms":[["nominative","przycisk LB"],["genitive","przycisku LB"],["dative","przyciskowi LB"],["accusative","przycisk LB"],["instrumental","przyciskiem LB"],["locative","przycisku LB"],["symbol","LB"]],"verbs":[["press",1],["hold",3],["release",4]]},{"id":16,"forms":[["nominative","przycisk RB"],["genitive","przycisku RB"],["dative","przyciskowi RB"],["accusative","przycisk RB"],["instrumental","przyciskiem RB"],["locative","przycisku RB"],["symbol","RB"]],"verbs":[["press",1],["hold",3],["release",4]]},{"id":17,"forms":[["nominative","lewy spust"],["genitive","lewego spustu"],["dative","lewemu spustowi"],["accusative","lewy spust"],["instrumental","lewym spustem"],["locative","lewym spuście"],["symbol","LT"]],"verbs":[["press",5],["hold",3],["release",4]]},{"id":18,"forms":[["nominative","prawy spust"],["genitive","prawego spustu"],["dative","prawemu spustowi"],["accusative","prawy spust"],["instrumental","prawym spustem"],["locative","prawym spuście"],["symbol","RT"]],"verbs":[["press",5],["hold",3],["release",4]]},{"id":19,"forms":[["nominative","lewa gałka"],["genitive","lewej gałki"],["dative","lewej gałce"],["accusative","lewą gałkę"],["instrumental","lewą gałką"],["locative","lewej gałce"],["symbol","LS"]],"verbs":[["press",6],["hold",3],["release",4]]},{"id":20,"forms":[["nominative","prawa gałka"],["genitive","prawej gałki"],["dative","prawej gałce"],["accusative","prawą gałkę"],["instrumental","prawą gałką"],["locative","prawej gałce"],["symbol","RS"]],"verbs":[["press",6],["hold",3],["release",4]]},{"id":21,"forms":[["nominative","przycisk Widok"],["genitive","przycisku Widok"],["dative","przyciskowi Widok"],["accusative","przycisk Widok"],["instrumental","przyciskiem Widok"],["locative","przycisku Widok"],["symbol","❐"]],"verbs":[["press",1],["hold",3],["release",4]]},{"id":22,"forms":[["nominative","przycisk Menu"],["genitive","przycisku Menu"],["dative","przyciskowi Menu"],["accusative","przycisk Menu"],["instrumental","przyciskiem Menu"],["locative","przycisku Menu"],["symbol","☰"]],"verbs":[["press",1],["hold",3],["release",4]]}],"bindings":[]},"targets":[{"id":47,"name":"PlayStation","controls":[{"id":48,"forms":[["nominative","krzyżyk"],["genitive","krzyżyka"],["dative","krzyżykowi"],["accusative","krzyżyk"],["instrumental","krzyżykiem"],["locative","krzyżyku"],["symbol","✕"]],"verbs":[["press",1],["hold",3],["release",4]]},{"id":49,"forms":[["nominative","kółko"],["genitive","kółka"],["dative","kółku"],["accusative","kółko"],["instrumental","kółkiem"],["locative","kółku"],["symbol","○"]],"verbs":[["press",1],["hold",3],["release",4]]},{"id":50,"forms":[["nominative","kwadrat"],["genitive","kwadratu"],["dative","kwadratowi"],["accusative","kwadrat"],["instrumental","kwadratem"],["locative","kwadracie"],["symbol","□"]],"verbs":[["press",1],["hold",3],["release",4]]},{"id":51,"forms":[["nominative","trójkąt"],["genitive","trójkąta"],["dative","trójkątowi"],["accusative","trójkąt"],["instrumental","trójkątem"],["locative","trójkącie"],["symbol","△"]],"verbs":[["press",1],["hold",3],["release",4]]},{"id":52,"forms":[["nominative","lewy drążek"],["genitive","lewego drążka"],["dative","lewemu drążkowi"],["accusative","lewy drążek"],["instrumental","lewym drążkiem"],["locative","lewym drążku"],["symbol","L"]],"verbs":[["press",6],["hold",3],["release",4]]},{"id":53,"forms":[["nominative","prawy drążek"],["genitive","prawego drążka"],["dative","prawemu drążkowi"],["accusative","prawy drążek"],["instrumental","prawym drążkiem"],["locative","prawym drążku"],["symbol","R"]],"verbs":[["press",6],["hold",3],["release",4]]},{"id":54,"forms":[["nominative","panel dotykowy"],["genitive","panelu dotykowego"],["dative","panelowi dotykowemu"],["accusative","panel dotykowy"],["instrumental","panelem dotykowym"],["locative","panelu dotykowym"],["symbol","▭"]],"verbs":[["press",9],["hold",3],["release",4]]},{"id":55,"forms":[["nominative","przycisk L1"],["genitive","przycisku L1"],["dative","przyciskowi L1"],["accusative","przycisk L1"],["instrumental","przyciskiem L1"],["locative","przycisku L1"],["symbol","L1"]],"verbs":[["press",1],["hold",3],["release",4]]},{"id":56,"forms":[["nominative","przycisk R1"],["genitive","przycisku R1"],["dative","przyciskowi R1"],["accusative","przycisk R1"],["instrumental","przyciskiem R1"],["locative","przycisku R1"],["symbol","R1"]],"verbs":[["press",1],["hold",3],["release",4]]},{"id":57,"forms":[["nominative","przycisk L2"],["genitive","przycisku L2"],["dative","przyciskowi L2"],["accusative","przycisk L2"],["instrumental","przyciskiem L2"],["locative","przycisku L2"],["symbol","L2"]],"verbs":[["press",1],["hold",3],["release",4]]},{"id":58,"forms":[["nominative","przycisk R2"],["genitive","przycisku R2"],["dative","przyciskowi R2"],["accusative","przycisk R2"],["instrumental","przyciskiem R2"],["locative","przycisku R2"],["symbol","R2"]],"verbs":[["press",1],["hold",3],["release",4]]},{"id":59,"forms":[["nominative","przycisk OPTIONS"],["genitive","przycisku OPTIONS"],["dative","przyciskowi OPTIONS"],["accusative","przycisk OPTIONS"],["instrumental","przyciskiem OPTIONS"],["locative","przycisku OPTIONS"],["symbol","OPTIONS"]],"verbs":[["press",1],["hold",3],["release",4]]}],"bindings":[[23,52],[24,53],[25,48],[26,49],[27,50],[28,51],[29,57],[30,58],[31,54],[32,48],[33,49]]}],"actions":[{"id":23,"name":"Walk","old_controls":[19],"scope":""},{"id":24,"name":"Look","old_controls":[20],"scope":""},{"id":25,"name":"Jump","old_controls":[11],"scope":""},{"id":26,"name":"Dodge","old_controls":[12],"scope":""},{"id":27,"name":"Reload","old_controls":[13],"scope":""},{"id":28,"name":"Interact","old_controls":[14],"scope":""},{"id":29,"name":"Aim","old_controls":[17],"scope":""},{"id":30,"name":"Shoot","old_controls":[18],"scope":""},{"id":31,"name":"Map","old_controls":[21],"scope":""},{"id":32,"name":"Confirm","old_controls":[11],"scope":"MENU_"},{"id":33,"name":"Back","old_controls":[12],"scope":"MENU_"}],"last_id":72},"decisions":[[{"id":"TUT_1","text":"Użyj przycisku B."},{"answers":[[6,[{"button":{"old_control":12,"action":26,"form":"genitive"}}]]],"approvals":[]}],[{"id":"TUT_2","text":"Użyj lewej gałki analogowej."},{"answers":[],"approvals":[[47,{"text":"Rusz lewym drążkiem.","basis":[[6,[{"meaning":{"button":{"old_control":19,"action":23,"form":"genitive"}},"outcome":{"worded":{"name":"lewego drążka"}}}]]]}]]}],[{"id":"DLG_1","text":"A teraz?"},{"answers":[[0,["ordinary_word"]]],"approvals":[]}]]}
