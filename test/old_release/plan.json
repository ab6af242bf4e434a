{"id":"06647668c6f5e036371708b33e1201ae","created_at":"2027-01-07T08:13:07.052116Z","template":"t","pattern":"{client}_{counter}","picture_count":3,"step_count":3,"unused_clocks":[],"is_stale":false,"folders":[{"folder":"jpg","steps":[{"from":"I1.JPG","to":"Lee_0003.JPG"}],"undo":[{"from":"Lee_0003.JPG","to":"I1.JPG"}]},{"folder":"raw","steps":[{"from":"I1.CR3","to":"Lee_0001.CR3"},{"from":"I2.CR3","to":"Lee_0002.CR3"}],"undo":[{"from":"Lee_0002.CR3","to":"I2.CR3"},{"from":"Lee_0001.CR3","to":"I1.CR3"}]},{"folder":"xmp","steps":[],"undo":[]}],"pictures":[{"number":1,"base":"Lee_0001","camera":"R5","time":"2027-06-12T10:00:00","files":[{"folder":"raw","name":"I1.CR3"}]},{"number":2,"base":"Lee_0002","camera":"R5","time":"2027-06-12T10:01:00","files":[{"folder":"raw","name":"I2.CR3"}]},{"number":3,"base":"Lee_0003","camera":null,"time":null,"files":[{"folder":"jpg","name":"I1.JPG"}]}],"skipped":[{"folder":"xmp","name":"I1.xmp"},{"folder":"xmp","name":"I1.xmp.bak"}]}